// Saves a rename that changes both the records and the rules, so that it's all or nothing.
//
// Two files can't be replaced at once. So such a rename takes effect by saving both in rules.bin,
// and is finished by giving each its own file again. Until then, records.bin isn't read. A file of
// its own wouldn't do, since nobody could tell if it was lost with half the change made.
part of store

// The records and rules as they are after the rename.
data UnfinishedRename { records: Records, rules_text: Text }

UnfinishedRename is Bytes { is_saved = true }

// This comes first in a rules.bin that holds an unfinished rename. No text begins with it.
const rename_tag: [u8; 1] = [0xff]

fn UnfinishedRename.decode(saved: [u8]) -> UnfinishedRename? {
  bytes.try_decode<UnfinishedRename>(try saved.strip_prefix(rename_tag))
}

// Whatever fails, the store has both of these or neither.
pub fn Turn.rename_in_both(self, records: Records, rules: Rules) {
  claim before Turn.finish_rename(_, rename) {
    rename.records == records
      and rename.rules_text == rules.text
      and has_saved(rename_tag[..] + bytes.written(rename))
  }

  claim if succeeds { Turn.finish_rename returned _ }

  // The first thing to be saved holds both.
  claim before Turn.save_original(_, original, contents) {
    Turn.save_original returned _ or (original is :rules and contents.starts_with(rename_tag))
  }

  rename = UnfinishedRename { records, rules_text: rules.text }
  @save_original(:rules, concat([rename_tag, bytes.encode(rename)]))
  @finish_rename(rename)
}

fn Turn.finish_rename(self, rename: UnfinishedRename) {
  // rules.bin holds the records until records.bin does.
  claim before Turn.save_original(_, original, _) {
    original is :records or has_saved(bytes.written(rename.records))
  }

  claim if succeeds { has_saved(rename.rules_text.bytes) }

  @save_original(:records, bytes.encode(rename.records))
  @save_original(:rules, copy rename.rules_text.bytes)
}

// Returns none unless a rename has taken effect, and is still being finished or was stopped.
fn Store.unfinished_rename(self) -> UnfinishedRename? {
  claim if succeeds and result is not none { Store.read(file: "rules.bin") returned some(_) }

  UnfinishedRename.decode(try @peek_for_rename())
}

// Reads rules.bin, where a rename shows first. Returns none if it's missing or damaged. records.bin
// is whole even then, so that's left for the commands that need the rules to report.
fn Store.peek_for_rename(self) -> List<u8>? {
  @read(Original.rules.file, Original.rules.remedy) catch Damaged(_) { none }
}
