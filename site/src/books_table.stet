// The books, as the office shows them.
import fields
import extra/data_table { Column, Query }
import ./books { Books, Year }
import ./wording { area, dollars, ride_label }

data Line {
  title: Text,
  ride: Text,
  grant: Text,
  fares: Text,
  gravel: Text,
  call_outs: Text,
  insulation: Text,
  pipes: Text,
  closing: Text,
  settled: Text,
}

Line is fields.Fields

fn Line.of(title: Str, year: Year) -> Line {
  Line {
    title,
    ride: if year.ride is some(ride) { ride_label(ride) } else { "" },
    grant: dollars(year.grant),
    fares: dollars(year.fares),
    gravel: dollars(year.gravel),
    call_outs: dollars(year.call_outs),
    insulation: dollars(year.insulation),
    pipes: dollars(year.pipes),
    closing: dollars(year.closing()),
    settled: area(year.settled_mm),
  }
}

fn lines(books: Books) -> List<Line> {
  years = books.finished + [books.present]
  newest_first = List.filled_by(years.size, k => Line.of("Year {k + 1}", years[k])).reversed()
  newest_first + [Line.of("Total", books.totals())]
}

fn figure(field: Str, label: Str) -> Column {
  data_table.column(field, label, sortable: false, numeric: true)
}

pub view BooksTable(books: Books) {
  live columns = [
    data_table.column("title", "Year", sortable: false),
    data_table.column("ride", "Ride", sortable: false),
    figure("grant", "Grant"),
    figure("fares", "Fares"),
    figure("gravel", "Gravel"),
    figure("call_outs", "Call-outs"),
    figure("insulation", "Insulation"),
    figure("pipes", "Pipes"),
    figure("closing", "Closing funds"),
    figure("settled", "Settled"),
  ]

  // One page holds every year, and the totals.
  live query = Query { page_size: books.finished.size + 2 }
  live table = data_table.table(lines(books), line => line.title, @columns, @query)

  <data_table.Table table={@table} label="The books" class="books pin-first"/>
}
