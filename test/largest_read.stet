// Checks that either kind of run can read just 2^30 bytes at once, and more into a buffer.
import txfs { Error, Volume }

locked port Bank = Volume

const limit = 1 << 30

fn main() {
  with Bank = Volume.new(1 << 32) {
    _ = txfs.transact(Bank, run => {
      Bank.write_file(run, "/f", "")
      Bank.resize(run, "/f", limit)
      check_zeros(Bank.read_file(run, "/f"), limit)
      Bank.resize(run, "/f", limit + 1)
      check_refused(() => Bank.read_file(run, "/f"))
      var buffer = List.filled(limit + 1, u8(1))
      count = Bank.read_into(run, "/f", 0, edit buffer)
      check_zeros(buffer[..count], limit + 1)
    })

    _ = txfs.transact_local(Bank, (edit run) => {
      run.write_file(Bank, "/f", "")
      run.resize(Bank, "/f", limit)
      check_zeros(run.read_file("/f"), limit)
      run.resize(Bank, "/f", limit + 1)
      check_refused(() => run.read_file("/f"))
      var buffer = List.filled(limit + 1, u8(1))
      count = run.read_into("/f", 0, edit buffer)
      check_zeros(buffer[..count], limit + 1)
    })
  }
}

fn check_zeros(bytes: [u8], size: Size) {
  if bytes.size != size or bytes.any(byte => byte != 0) { panic("the file is all zeros") }
}

fn check_refused(call: fn() -> List<u8> fails Error | txfs.RunEnded) {
  _ = call() catch Error { path: "/f", reason: :read_too_large } { return }
  panic("a read over the limit is refused")
}
