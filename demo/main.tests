import system { FakeLog, FakeStdout }

test "only the forecasts that read what the desk changed are refused" {
  var stdout = FakeStdout.new()
  code = with Console = edit stdout, Log = FakeLog.new() { main() }
  expect code == 0
  expect stdout.out.utf8_lossy() == """
    desk: published as version 2
    growth: published as version 3
    inflation: refused, as another run has changed bytes 12..15 of /data/cpi
    survey: refused, as another run has added or removed a name in /data
    inflation, again: published as version 4
    /forecasts/growth: 2.1
    /forecasts/growth.source: /data/cpi, quarter 1
    /forecasts/inflation: 3.6
    /forecasts/inflation.source: /data/cpi, quarter 4
    993 of 1000 blocks are free

    """
}
