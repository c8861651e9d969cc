// Keeps a campaign in a folder. It's all in one file, which a save replaces by a rename, so that a
// crash leaves either none of a move or the move with all of its consequences.
import bytes
import error
import io
import sha256
import ./campaign { Campaign }

const file_name = "campaign.save"
const digest_size = 32

// Nobody else can open the folder until this is dropped or its process dies.
pub unique type SaveFolder { folder: io.Folder, lock: io.Lock }

// Fails if the folder has a campaign already, since starting over would redraw every card.
pub fn create(path: Path, campaign: Campaign) {
  claim before SaveFolder.save(_, _) {
    last io.Folder.exists(_, name) returned false and name == file_name
  }

  saves = hold(io.Folder.open_or_create(path))
  if saves.folder.exists(file_name) {
    saves.folder.sync()  // The run that made it may have died before it was safe from a power cut.
    fail error.other("{saves.folder.name} already has a campaign")
  }

  saves.save(campaign)
}

pub fn open(path: Path) -> SaveFolder { hold(io.Folder.open_to_edit(path)) }

fn hold(take folder: io.Folder) -> SaveFolder {
  // A process that was just killed may keep its lock for a moment.
  lock = folder.lock(wait: 2s) catch io.Error { reason: :busy, .. } {
    fail error.other("{folder.name} is being played in another window")
  }

  SaveFolder { folder, lock }
}

pub fn SaveFolder.load(self) -> Campaign {
  claim if succeeds {
    last io.Folder.read(_, name, _) returned contents
      and name == file_name
      and decode(contents) == result
  }

  contents = @folder.read(file_name) catch io.Error { reason: :missing, .. } {
    fail error.other("{@folder.name} has no campaign")
  }

  decode(contents)
    else fail error.other("{@folder.name} has a damaged save, or one from a newer version")
}

// When this returns, the campaign survives a power cut. If it fails, the file holds either this
// campaign or the one before.
pub fn SaveFolder.save(self, campaign: Campaign) {
  claim if succeeds {
    any io.Folder.save(_, name, contents, _, durable) returned _ {
      name == file_name and durable and contents == encode(campaign)
    }
  }

  // The old save is only ever replaced, in one step, so no kill can find the folder without one.
  claim never uses files except [io.Folder.save]
  claim io.Folder.save.calls.size <= 1

  @folder.save(file_name, encode(campaign), mode: 0o600)
}

fn encode(campaign: Campaign) -> List<u8> { with_digest(bytes.encode(campaign)) }

fn decode(contents: [u8]) -> Campaign? { bytes.try_decode<Campaign>(try checked_body(contents)) }

pub proof fn reads_back(campaign: Campaign) {
  claim checked_body(encode(campaign)) == bytes.encode(campaign)
  claim bytes.try_decode<Campaign>(bytes.encode(campaign)) == campaign
  claim decode(encode(campaign)) == campaign
}

// Without the digest, a flipped bit could quietly turn one card into another.
fn with_digest(body: [u8]) -> List<u8> {
  var contents = copy sha256.sha256(body)[..]
  contents.extend(body)
  contents
}

fn checked_body(contents: [u8]) -> [u8]? {
  if contents.size < digest_size { return none }
  body = contents[digest_size..]
  if contents[..digest_size] == sha256.sha256(body) { body } else { none }
}
