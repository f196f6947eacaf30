// Takes the court's list from a spreadsheet, and says what it would add before adding it.
import uploads
import widgets/dialog
import ../board
import ../edits
import ../rules/day { Day }
import ../rules/list_import { Imported, add_lines }
import ../rules/minutes { Minute }
import ../rules/pasted_list { Line, read_list }
import ../sheets

const example = """
  Room; Time; Client; Claimant; Number; Lawyer; Floor
  Room 1; 09:00
  Room 1; 09:15; Banco Aurora; Marta Souza; 0801000-10; Ana
  Room 2; 09:00; Voa Sabiá; João Lima; 0801173-47; Bruno; 2
  """

type Preview = refused(Text) | ready(List<Line>, Imported)

// This outlasts the dialog, so that closing it to check something loses nothing.
var pasted = ""
var is_file_unreadable = false

fn try_out(text: Str, day: Day, now: Minute) -> Preview {
  lines = read_list(text) catch bad { return :refused(bad.reason) }
  var trial = copy day
  imported = add_lines(edit trial, lines, now) catch refusal { return :refused(refusal.message) }
  :ready(lines, imported)
}

action open_file(file: File) {
  restart if running

  text = await Files.read_text(file)
  @is_file_unreadable = text is none
  if text is some(contents) { @pasted = contents }
}

pub view PasteList() {
  live preview = try_out(@pasted, board.day, board.now)
  live has_new_lines =
    @preview is :ready(_, imported) and (imported.ours > 0 or imported.others > 0)

  fn add() {
    :ready(lines, _) = copy @preview else return
    if not edits.add_lines(lines) { return }
    @pasted = ""
    sheets.close()
  }

  <dialog.AlertDialog
    class="wide-dialog"
    aria-label="Paste the court’s list"
    on.close={sheets.close()}
  >
    <h2>"Paste the court’s list"</h2>
    <form on.submit={add()}>
      <p>
        "Copy the rows from a spreadsheet, in this order or under headings like these, in English or Portuguese. "
        "Include other firms’ cases, with just a room and a time, since ours wait for them."
      </p>
      <textarea
        aria-label="The list"
        wrap="off"
        placeholder={example}
        value={edit @pasted}
        on.input={@is_file_unreadable = false}
      ></textarea>
      if @is_file_unreadable {
        <p class="alert danger">"That file isn’t UTF-8 text. Open it, and paste its rows here."</p>
      }
      match @preview {
        :refused(reason) => <p class="alert danger" role="alert">{reason}</p>
        :ready(lines, imported) => if not lines.is_empty() { <Summary imported={imported}/> }
      }
      <footer>
        <uploads.FileButton
          accept=".csv,.tsv,.txt"
          multiple={false}
          on.files={for file in value { open_file(file) }}
        >
          "Open a CSV file"
        </uploads.FileButton>
        <button type="button" on.click={sheets.close()}>"Cancel"</button>
        <button class="primary" disabled={not @has_new_lines}>"Add to the day"</button>
      </footer>
    </form>
  </dialog.AlertDialog>
}

view Summary(imported: Imported) {
  <div class="summary" role="status">
    <p>
      "This adds {imported.ours} of our cases and {imported.others} of other firms’."
      if imported.repeated > 0 {
        " It leaves out {imported.repeated} that the day already has."
      }
    </p>
    <ul>
      for i, note in imported.notes key i { <li>{note}</li> }
    </ul>
  </div>
}
