// Reads the tables in a printed report.

// The cells of the section with this title, beginning with its headings. It has none if it's empty.
fn cells(report: Str, title: Str) -> List<List<Text>> {
  section = report.split_text("\n\n").first_where(part => part.starts_with(title))
    else panic("the report has no section called {title}")
  if section.trim() == "{title}: none" { return [] }
  section.lines()[1..].map(line => {
    line.split_text("  ").filter(cell => not cell.is_blank()).map(cell => "{cell.trim()}")
  })
}

pub fn rows(report: Str, title: Str) -> List<List<Text>> {
  all = cells(report, title)
  if all.is_empty() { [] } else { copy all[1..] }
}

pub fn column(report: Str, title: Str, heading: Str) -> List<Text> {
  at = cells(report, title).first()?.find(heading) else panic("{title} has no column {heading}")
  rows(report, title).map(row => row[at])
}
