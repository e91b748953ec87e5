// Backups, spreadsheets and starting over.
import icons { Icon }
import uploads { FileButton }
import ../app { Frame }
import ../transfers
import ../views/banners { ExampleBanner }

view FilesScreen() at "/files" in Frame {
  <title>"Files · Pottery Fragment Register"</title>
  <ExampleBanner/>
  <header>
    <hgroup>
      <h1>"Files"</h1>
      <p>"The register is saved in this browser as you work, and is sent nowhere."</p>
    </hgroup>
  </header>
  <div class="columns">
    <Backups/>
    <Spreadsheets/>
  </div>
  <section>
    <h2>"Start over"</h2>
    <div class="row">
      <button on.click={await transfers.start_empty()}>"Start an empty register"</button>
      <button on.click={await transfers.load_example()}>"Load the example"</button>
    </div>
  </section>
}

view Backups() {
  var problem: Text? = none

  <section>
    <h2>"Backup"</h2>
    <p>
      "A backup has the whole register. Keep one, since clearing this browser's data would erase your work. Opening one replaces what's here."
    </p>
    <div class="row">
      <button class="primary" on.click={transfers.download_backup()}>
        <Icon name={icons.download}/>"Download a backup"
      </button>
      <FileButton
        accept=".json"
        multiple={false}
        on.files={for file in value { @problem = await transfers.open_backup(file) }}
      >
        "Open a backup"
      </FileButton>
    </div>
    if @problem is some(message) { <p class="alert danger" role="alert">{message}</p> }
  </section>
}

view Spreadsheets() {
  var problem: Text? = none

  <section>
    <h2>"Spreadsheet"</h2>
    <p>
      "A CSV file has a row for each fragment. Adding one also adds any layers, boxes, clays and forms that are new. If a row is wrong, nothing is added."
    </p>
    <div class="row">
      <button on.click={transfers.download_spreadsheet()}>
        <Icon name={icons.download}/>"Download as CSV"
      </button>
      <FileButton
        accept=".csv,.tsv,.txt"
        multiple={false}
        on.files={for file in value { @problem = await transfers.add_spreadsheet(file) }}
      >
        "Add fragments from CSV"
      </FileButton>
    </div>
    if @problem is some(message) { <p class="alert danger" role="alert">{message}</p> }
    <p class="muted">
      "It needs the columns Number, Dig, Layer, Box, Rack, Shelf, Clay and Part. A rim also needs Diameter, in cm, and Share, in %. It may have Form, Square, Note, Joins and “Probably with”. Those last two list fragments' numbers, with semicolons between them."
    </p>
  </section>
}
