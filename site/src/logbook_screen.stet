// The keeper's record of who had what, newest first.
import extra/data_table { DataTable }
import /src/logbook
import ./layout { KeeperShell }

view LogbookScreen() at "/cupboard/logbook" in KeeperShell {
  live book = await Server.logbook.latest()
  live columns = [
    data_table.column("when", "When", sortable: false),
    data_table.column("thing", "Item", filter: true),
    data_table.column("who", "Who", filter: true),
    data_table.column("action", "What they did", sortable: false),
  ]

  live table = data_table.table(@book.lines, line => line.id, @columns)

  <title>"Logbook"</title>
  <h1>"Logbook"</h1>
  <DataTable table={@table} label="Logbook" empty="Nothing has happened yet."/>
  if @book.total > @book.lines.size {
    <p class="muted">
      "These are the latest {@book.lines.size.with_commas()} of {@book.total.with_commas()} entries."
    </p>
  }
}
