// An entry in the center's log, as it's saved.
import server/store

pub type Topic = staffing | task | chart | names

// What an entry is about: who holds a post, a task, a post's place on the chart or its standing
// duties, or its author's own name.
pub type Subject = staffing(post_id: Text) | task(number: Int) | chart(post_id: Text) | own_name

pub table Subject.topic(self) -> Topic {
  :staffing(_) => :staffing
  :task(_)     => :task
  :chart(_)    => :chart
  :own_name    => :names
}

// An entry keeps its words, so it still reads as it did if a person or a post is renamed. The name
// and the deed make a sentence, as in "Ann" and "took Shelter Lead". The raising of a task is
// under nobody, so its `user_id` and `name` are empty.
pub data Entry { at: Moment, user_id: Text, name: Text, subject: Subject, deed: Text, remark: Text }

pub data EntryIndexes {
  topic: store.Index<Text>,
  post: store.Index<Text>,
  staffing: store.Index<Text>,
  task: store.Index<Int>,
  note: store.Index<Int>,
}

pub EntryIndexes is store.Indexes<Text, Entry> {
  fn add_keys(edit self, _id: Text, entry: Entry) {
    @topic.add(entry.subject.topic().name)
    match entry.subject {
      :staffing(post_id) => {
        @post.add(post_id)
        @staffing.add(post_id)
      }
      :chart(post_id) => @post.add(post_id)
      :task(number) => {
        @task.add(number)
        if not entry.remark.is_empty() { @note.add(number) }
      }
      :own_name => {}
    }
  }
}
