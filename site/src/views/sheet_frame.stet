import icons { Icon }
import widgets/dialog
import ../sheets

pub view SheetFrame(title: Str, subtitle: Str, children: view()) {
  <dialog.Sheet side={:right} class="side-sheet" aria-label={title} on.close={sheets.close()}>
    <header>
      <hgroup><h2>{title}</h2><p>{subtitle}</p></hgroup>
      <button class="ghost icon" aria-label="Close" on.click={sheets.close()}>
        <Icon name={icons.x}/>
      </button>
    </header>
    children()
  </dialog.Sheet>
}
