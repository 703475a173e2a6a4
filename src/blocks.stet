// Reads versions' files, and checks them against their manifests. A large file is checked in
// blocks, so that a piece costs about its own size to read, and not its file's.
import codec
import file_details
import io
import parallel
import sha256
import system { FileTime }
import ./lesson { Checksum, Version }

const block_size = 256 << 10

pub type Digest = [u8; 32]

pub type Block { pub readonly bytes: List<u8>, pub readonly digest: Digest }
  claim @digest == sha256.sha256(@bytes)

fn Block.new(take bytes: List<u8>) -> Block {
  digest = sha256.sha256(bytes)
  Block { bytes, digest }
}

// What the system changes whenever a file is written or replaced.
pub data Stamp { device: Int, inode: Int, size: Int, modified: FileTime, changed: FileTime }

// The digest of each block of a file, from when all of it passed its check.
pub type Seal {
  pub readonly stamp: Stamp,
  pub readonly checksum: Checksum,
  pub readonly digests: List<Digest>,
  pub readonly contents: ProofOnly<List<u8>>,
}
  claim @contents.size == @stamp.size and codec.hex(sha256.sha256(@contents)) == @checksum
  claim @digests.size == @stamp.size.ceil_div(block_size) and every at, digest in @digests {
    digest == sha256.sha256(@contents[at * block_size..min((at + 1) * block_size, @stamp.size)])
  }

// Fails unless the contents are the version's.
fn Seal.new(stamp: Stamp, version: Version, contents: List<u8>) -> Seal {
  proved require stamp.size == version.bytes

  claim if succeeds { result.stamp == stamp and result.checksum == version.sha256 }

  check_match(version, contents.size, sha256.sha256(contents))
  digests = parallel.filled_by(stamp.size.ceil_div(block_size), at => {
    sha256.sha256(contents[at * block_size..min((at + 1) * block_size, stamp.size)])
  })

  Seal { stamp, checksum: version.sha256, digests, contents: proof_only(contents) }
}

// The part of a block that's in a piece.
pub data Part { block: Frozen<Block>, from: Size, to: Size } where from <= to <= block.bytes.size

pub fn Part.bytes(self) -> [u8] { @block.bytes[@from..@to] }

spec fn size_of(parts: [Part]) -> Int { parts.sum(part => part.to - part.from) }

// Whether the parts are `length` bytes, from `offset` on, of a file with the version's checksum.
pub spec fn are_checked(parts: [Part], version: Version, offset: Int, length: Int) -> Bool {
  size_of(parts) == length and any whole: List<u8> {
    codec.hex(sha256.sha256(whole)) == version.sha256 and are_from(parts, whole, offset)
  }
}

// Whether the parts join up to be bytes of `whole` from `offset` on, as far as SHA-256 can tell.
spec fn are_from(parts: [Part], whole: List<u8>, offset: Int) -> Bool {
  every at, part in parts {
    is_from(part.block, whole, offset + size_of(parts[..at]) - part.from)
  }
}

spec fn is_from(block: Block, whole: List<u8>, start: Int) -> Bool {
  0 <= start <= whole.size - block.bytes.size
    and sha256.sha256(block.bytes) == sha256.sha256(whole[start..start + block.bytes.size])
}

// ## Checking and reading

pub type Mismatch { file: Text }

pub Mismatch is Shown {
  fn text(self) -> LogLine { "{@file} doesn't have the size and checksum in the manifest" }
}

// Fails unless a whole file with this size and digest is the version's.
fn check_match(version: Version, size: Size, digest: Digest) {
  claim succeeds == (size == version.bytes and codec.hex(digest) == version.sha256)

  if size != version.bytes or codec.hex(digest) != version.sha256 {
    fail Mismatch { file: version.file }
  }
}

fn is_one_block(version: Version) -> Bool { version.bytes <= block_size }

// Fails unless all of a file is sound. A large one is sealed, ready to be read in blocks.
pub fn check_file(path: Path, version: Version) {
  if is_one_block(version) {
    _ = read_small_file(path, version)
  } else {
    _ = current_seal(io.open(path), version)
  }
}

// Returns `length` bytes of a version's file, from `offset` on, or fails if it isn't sound.
pub fn read_checked(path: Path, version: Version, offset: Size, length: Size) -> List<Part> {
  require offset + length <= version.bytes

  claim if succeeds { are_checked(result, version, offset, length) }

  end = offset + length
  if is_one_block(version) {
    [Part { block: Frozen.of(read_small_file(path, version)), from: offset, to: end }]
  } else {
    read_blocks(io.open(path), version, offset, end)
  }
}

// A small file needs no seal, since the version's checksum is its one block's digest.
fn read_small_file(path: Path, version: Version) -> Block {
  claim if succeeds {
    result.bytes.size == version.bytes and codec.hex(result.digest) == version.sha256
  }

  block = Block(io.read(path, version.bytes))
  check_match(version, block.bytes.size, block.digest)
  block
}

fn read_blocks(file: io.File, version: Version, offset: Size, end: Size) -> List<Part> {
  require offset <= end <= version.bytes

  claim if succeeds { are_checked(result, version, offset, end - offset) }

  seal = current_seal(file, version)
  var parts = List<Part>()
  for at in offset / block_size..end.ceil_div(block_size) {
    invariant offset + size_of(parts) == (at * block_size).clamp(offset, end)
    invariant are_from(parts, seal.contents, offset)

    start = at * block_size
    size = min(version.bytes - start, block_size)
    block = Checked.find_block(seal.digests[at])
      else Frozen.of(Block(file.read_exact(start, size) else fail Mismatch { file: version.file }))
    if block.digest != seal.digests[at] or block.bytes.size != size {
      fail Mismatch { file: version.file }
    }

    Checked.keep_block(block)
    parts.push(Part { block, from: max(offset - start, 0), to: min(end - start, size) })
  }

  parts
}

// Checks all of a file if it's new or has changed, so that damage anywhere in it is found at once.
fn current_seal(file: io.File, version: Version) -> Frozen<Seal> {
  claim if succeeds {
    result.stamp.size == version.bytes and result.checksum == version.sha256
  }

  found = file_details.metadata_of(file)
  stamp = Stamp {
    device: found.device,
    inode: found.inode,
    size: found.size,
    modified: found.modified,
    changed: found.changed,
  }

  if found.size != version.bytes { fail Mismatch { file: version.file } }
  if Checked.find_seal(file.name) is some(seal)
      and seal.stamp == stamp
      and seal.checksum == version.sha256 {
    return seal
  }

  // This read lets no other task run, or each room that needs the file would check it too.
  contents = file.read_exact(0, version.bytes) else fail Mismatch { file: version.file }
  renewed = Frozen.of(Seal(stamp, version, contents))
  Checked.keep_seal(file.name, renewed)
  renewed
}

// ## What the rooms share

pub shared port Checked = Shelf { find_seal, keep_seal, find_block, keep_block, forget_blocks }

default Checked = Shelf {}

pub type Shelf {
  seals: Map<Text, Frozen<Seal>> = Map(),  // By the file's path.
  // Those that this interval has read, for rooms to share.
  blocks: Map<Digest, Frozen<Block>> = Map(),
}

pub fn Shelf.find_seal(self, path: Str) -> Frozen<Seal>? { @seals.get(path) }

pub fn Shelf.keep_seal(edit self, path: Str, seal: Frozen<Seal>) { @seals[path] = seal }

pub fn Shelf.find_block(self, digest: Digest) -> Frozen<Block>? { @blocks.get(digest) }

pub fn Shelf.keep_block(edit self, block: Frozen<Block>) { @blocks[block.digest] = block }

pub fn Shelf.forget_blocks(edit self) { @blocks.clear() }
