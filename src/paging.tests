test "pages fit in a datagram, and together have every line in order" (sizes: [u8]) {
  all = (sizes + [200; 12]).map(size => "x".repeat(1 + Int(size)))
  report = Report.new(Int.max_value(), ReportId(Int.max_value()), all)
  pages = List.filled_by(report.pages.size, i => report.page(i + 1))
  expect pages.size > 1 and pages.all(page => page.size <= 1200)
  expect pages.flat_map(page => page.lines()[1..].map(line => Text(line))) == all
}

expect Report.new(5, ReportId(7), ["a"]).page(2) == "report round=5 page=2 pages=1 id=7\n"
