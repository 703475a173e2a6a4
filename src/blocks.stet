// A large file is checked in blocks, so that a piece costs about its own size to read, and not its
// file's.
import codec
import parallel
import sha256
import system { FileTime }
import ./lesson { Checksum, Version }

pub const block_size = 256 << 10

pub type Digest = [u8; 32]

pub type Block { pub readonly bytes: List<u8>, pub readonly digest: Digest }
  claim @digest == sha256.sha256(@bytes)

pub fn Block.new(take bytes: List<u8>) -> Block {
  digest = sha256.sha256(bytes)
  Block { bytes, digest }
}

// What the system changes whenever a file is written or replaced.
pub data Stamp { device: Int, inode: Int, size: Int, modified: FileTime, changed: FileTime }

// The digest of each block of a file, from when all of it passed its check.
pub type Seal {
  pub readonly stamp: Stamp,
  pub readonly checksum: Checksum,
  pub readonly digests: List<Digest>,
  pub readonly contents: ProofOnly<List<u8>>,
}
  claim @contents.size == @stamp.size and codec.hex(sha256.sha256(@contents)) == @checksum
  claim @digests.size == @stamp.size.ceil_div(block_size) and every at, digest in @digests {
    digest == sha256.sha256(@contents[at * block_size..min((at + 1) * block_size, @stamp.size)])
  }

pub fn Seal.new(stamp: Stamp, version: Version, whole: Block) -> Seal {
  proved require whole.bytes.size == stamp.size and codec.hex(whole.digest) == version.sha256

  digests = parallel.filled_by(stamp.size.ceil_div(block_size), at => {
    sha256.sha256(whole.bytes[at * block_size..min((at + 1) * block_size, stamp.size)])
  })

  Seal { stamp, checksum: version.sha256, digests, contents: proof_only(whole.bytes) }
}

// The part of a block that's in a piece.
pub data Part { block: Frozen<Block>, from: Size, to: Size } where from <= to <= block.bytes.size

pub fn Part.bytes(self) -> [u8] { @block.bytes[@from..@to] }

pub spec fn size_of(parts: [Part]) -> Int { parts.sum(part => part.to - part.from) }

// Whether the parts join up to be bytes of `whole` from `offset` on, as far as SHA-256 can tell.
pub spec fn are_from(parts: [Part], whole: List<u8>, offset: Int) -> Bool {
  every at, part in parts {
    is_from(part.block, whole, offset + size_of(parts[..at]) - part.from)
  }
}

spec fn is_from(block: Block, whole: List<u8>, start: Int) -> Bool {
  0 <= start <= whole.size - block.bytes.size
    and sha256.sha256(block.bytes) == sha256.sha256(whole[start..start + block.bytes.size])
}

pub shared port Checked = Shelf { find_seal, keep_seal, find_block, keep_block, forget_blocks }

default Checked = Shelf {}

pub type Shelf {
  seals: Map<Text, Frozen<Seal>> = Map(),  // By the file's path.
  // Those that this interval has read, for rooms to share.
  blocks: Map<Digest, Frozen<Block>> = Map(),
}

pub fn Shelf.find_seal(self, path: Str) -> Frozen<Seal>? { @seals.get(path) }

pub fn Shelf.keep_seal(edit self, path: Str, seal: Frozen<Seal>) { @seals[path] = seal }

pub fn Shelf.find_block(self, digest: Digest) -> Frozen<Block>? { @blocks.get(digest) }

pub fn Shelf.keep_block(edit self, block: Frozen<Block>) { @blocks[block.digest] = block }

pub fn Shelf.forget_blocks(edit self) { @blocks.clear() }
