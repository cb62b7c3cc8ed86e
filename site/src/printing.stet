// Tables that have pages on the screen, and none on paper. Always drawing every row makes a large
// report slow, and with `is_paged: false` only 10,000 rows are printed.
import browser
import extra/data_table { PageSize, Query }

// What the server draws has no pages, since it can be printed before the script has come.
var is_paged = false

// This covers the browser's own print command.
task watch_printing {
  @is_paged = true
  window.on_beforeprint(_ => @is_paged = false)
  window.on_afterprint(_ => @is_paged = true)
}

// When the page itself starts the printing, beforeprint comes too late to draw the rows.
pub fn print_every_row() {
  @is_paged = false
  Window.print()
}

// Keeps a table's query, so that it returns to the same page after printing.
pub helper screen_paging() {
  var chosen = Query {}
  pub live query = if @is_paged { @chosen } else { on_one_page(@chosen) }

  pub fn choose(next: Query) { @chosen = next }
}

const largest_page: PageSize = 0xffff_ffff

fn on_one_page(query: Query) -> Query { Query { ..query, page: 1, page_size: largest_page } }
