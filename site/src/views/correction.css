.correction { margin: 0; }
form { margin-top: 8px; }
.pairs { display: grid; grid-template-columns: repeat(2, minmax(0, 1fr)); gap: 12px; }
.pairs label { margin: 0; }
