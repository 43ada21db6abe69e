// An entry in the center's log, as it's saved.
import server/store

pub type Topic = staffing | task | chart

// An entry keeps its words, so it still reads as it did if a person or a post is renamed. The name
// and the deed make a sentence, as in "Ann" and "took Shelter Lead".
pub data Entry {
  at: Moment,
  user_id: Text,
  name: Text,
  topic: Topic,
  deed: Text,
  remark: Text,
  subject_id: Text,  // The post or the task that it's about.
}

pub data EntryIndexes { subject: store.Index<Text>, topic: store.Index<Text> }

pub EntryIndexes is store.Indexes<Text, Entry> {
  fn add_keys(edit self, _id: Text, entry: Entry) {
    @subject.add(entry.subject_id)
    @topic.add(entry.topic.name)
  }
}
