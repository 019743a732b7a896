// The set of parentage records.
import bytes { Bytes }
import ./names { name_after, parse_name }

pub data Record { parent: Text, child: Text }

pub Record is Ordered

// The records are kept sorted and without repeats, so the same ones are always saved as the same
// bytes, in whatever order they were loaded.
pub type Records { pub readonly all: List<Record> = [] }

pub Records is Bytes { is_saved = true }

pub fn Records.new() -> Records { Records {} }

pub fn Records.add(edit self, take more: List<Record>) {
  claim every record: Record {
    @all.has(record) == ((old @all).has(record) or (old more).has(record))
  }

  @all.append(more)
  @all.sort()
  @all.dedup()
}

// Returns false if there is no such record.
pub fn Records.remove(edit self, record: Record) -> Bool {
  claim result == (old @all).has(record)
  claim every other: Record {
    @all.count_of(other) == (old @all).count_of(other) - Int(result and other == record)
  }

  at = @all.find(record) else return false
  @all.remove(at)
  true
}

pub fn Records.count_naming(self, name: Text) -> Size {
  @all.count(record => record.parent == name or record.child == name)
}

pub fn Records.renamed(self, old_name: Text, new_name: Text) -> Records {
  claim every record: Record {
    result.all.has(record) == any was in @all { record == was.renamed(old_name, new_name) }
  }

  var renamed = Records.new()
  renamed.add(@all.map(record => record.renamed(old_name, new_name)))
  renamed
}

pub fn Record.renamed(self, old_name: Text, new_name: Text) -> Record {
  Record {
    parent: name_after(@parent, old_name, new_name),
    child: name_after(@child, old_name, new_name),
  }
}

pub fn parse_record(parent: Str, child: Str) -> Record {
  Record { parent: parse_name(parent), child: parse_name(child) }
}
