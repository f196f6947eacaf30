<svg xmlns="http://www.w3.org/2000/svg" viewBox="0 0 32 32"><rect width="32" height="32" rx="7" fill="#11332c"/><path d="M7 9h11M13 16h12M7 23h8" stroke="#ecc878" stroke-width="4" stroke-linecap="round"/></svg>
