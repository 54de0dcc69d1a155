// Keeps each host's ledger in the folder that the runs share.
import bytes
import codec
import crc
import io
import sha256
import system { unquoted_line }
import ./ledger { Ledger }

pub data Damaged { file: Text }

pub Damaged is Shown {
  fn text(self) -> LogLine { unquoted_line("{@file} is damaged") }
}

// Each host has files of its own, so that waiting for one holds up no other.
pub type HostFiles { folder: Path, stem: Text }

// A file's name can't be over 255 bytes, and a host's can be nearly that.
const max_stem_bytes = 200

pub fn HostFiles.new(folder: Path, address: Str) -> HostFiles {
  if address.size <= max_stem_bytes { return HostFiles { folder, stem: address } }
  HostFiles { folder, stem: codec.hex(sha256.sha256(address)) }
}

// While a run has this, no other can read or write that host's ledger. A killed run's is released.
pub unique type LedgerFile {
  path: Path,
  lock: io.File,
  pub readonly ledger: Ledger,  // what the file holds
}

// Waits until no other run has the ledger open.
pub fn HostFiles.open(self) -> LedgerFile {
  // Locks aren't served in order. Without the queue, a busy run would always win the ledger back.
  _next_in_line = lock("{@folder}/{@stem}.queue")
  locked = lock("{@folder}/{@stem}.lock")
  path: Path = "{@folder}/{@stem}.ledger"
  LedgerFile { path, lock: locked, ledger: load(path) }
}

// Unlike `io.lock`, this doesn't keep a new file from the other users who share the folder.
fn lock(path: Path) -> io.File {
  file = io.open_to_write(path, durable: false)
  file.lock()
  file
}

fn load(path: Path) -> Ledger {
  saved = io.read(path) catch io.Error { reason: :missing, .. } { return Ledger() }
  decode(saved) else fail Damaged { file: path.display() }
}

pub fn LedgerFile.save(edit self, ledger: Ledger) {
  proved require ledger.follows(@ledger)
  claim if succeeds {
    @ledger == ledger and any io.save(path, saved, is_durable) returned _ {
      is_durable and path == @path and saved == encode(ledger)
    }
  }

  io.save(@path, encode(ledger))
  @ledger = ledger
}

// Without a checksum, a changed byte could be read as a lower count or an endless back-off.
fn encode(ledger: Ledger) -> List<u8> {
  body = bytes.encode(ledger)
  concat([crc.crc32(0, body).be_bytes(), body])
}

fn decode(saved: [u8]) -> Ledger? {
  checksum = try saved.be32(0)
  if checksum == crc.crc32(0, saved[4..]) { bytes.try_decode<Ledger>(saved[4..]) } else { none }
}
