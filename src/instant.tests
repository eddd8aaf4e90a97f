test "a printed time is what the standard library prints" (instants: List<Instant>) {
  var printer = Printer.new()
  for instant in instants {
    var output = List<u8>()
    printer.print(instant, edit output)
    to_micros = time.Timestamp.of(Moment.epoch() + instant.micros * 1us).format_fixed(6)
    expect output == "{to_micros.trim_suffix("Z")}{instant.nanos.zero_pad(3)}Z".bytes
  }
}
