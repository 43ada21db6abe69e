// A chart to start from, after the Incident Command System's sections.
import calls
import server/backend { Staff, Tx }
import ./access
import ./chart
import ./logbook
import ./post { Post, PostDetails, PostTitle, Purpose, max_posts, top_id }
import ./soundness { is_sound }
import ./state { State }

data Section { title: PostTitle, purpose: Purpose, posts: List<PostDetails> }

const sections: List<Section> = [
  Section {
    title: "Operations Chief",
    purpose: "Directs the response in the field.",
    posts: [
      PostDetails {
        title: "Shelter Lead",
        purpose: "Opens and runs shelters, and feeds those in them.",
      },
      PostDetails {
        title: "Evacuation Lead",
        purpose: "Gets people out of danger, and back home.",
      },
      PostDetails { title: "Public Works Lead", purpose: "Keeps roads, water and power going." },
    ],
  },
  Section {
    title: "Planning Chief",
    purpose: "Looks ahead, and writes the plan for the next shift.",
    posts: [
      PostDetails { title: "Situation Lead", purpose: "Gathers reports, forecasts and maps." },
      PostDetails {
        title: "Records Lead",
        purpose: "Keeps the costs, the hours and the paperwork.",
      },
    ],
  },
  Section {
    title: "Logistics Chief",
    purpose: "Finds whatever the response needs.",
    posts: [
      PostDetails { title: "Supply Lead", purpose: "Orders, stores and delivers supplies." },
      PostDetails { title: "Transport Lead", purpose: "Arranges vehicles, drivers and fuel." },
      PostDetails { title: "Volunteer Lead", purpose: "Signs volunteers in, and places them." },
    ],
  },
  Section {
    title: "Information Officer",
    purpose: "Warns the public, and speaks to the press.",
    posts: [PostDetails { title: "Hotline Lead", purpose: "Answers calls from the public." }],
  },
]

export mutation load(_: Staff, edit db: State, edit tx: Tx) {
  claim if succeeds and is_sound(old db.posts) { is_sound(db.posts) }

  _ = access.post(db, top_id)
  if db.posts.size() > 1 {
    fail calls.invalid("The chart already has posts under the top one.")
  }

  for position, section in sections {
    invariant db.posts.has(top_id) and if is_sound(old db.posts) { is_sound(db.posts) }
    invariant db.posts.size() <= max_posts

    id = tx.new_id()
    details = PostDetails { title: section.title, purpose: section.purpose }
    insert(edit db, id, Post { details, parent_id: top_id, position })
    for place, lead in section.posts {
      invariant db.posts.has(top_id)
        and db.posts.has(id)
        and if is_sound(old db.posts) { is_sound(db.posts) }
      invariant db.posts.size() <= max_posts

      insert(edit db, tx.new_id(), Post { details: lead, parent_id: id, position: place })
    }
  }

  logbook.record(edit db, edit tx, :chart(top_id), "loaded the standard chart")
}

// The top post may have been given one of the standard titles.
fn insert(edit db: State, id: Str, take post: Post) {
  proved require post.parent_id is some(parent_id) and db.posts.has(parent_id)
  claim if succeeds and is_sound(old db.posts) { is_sound(db.posts) }
  claim if succeeds { db.posts.size() <= max_posts }

  chart.check_has_room(db)
  if chart.is_title_taken(db, id, post.details.title) {
    fail calls.invalid(
      "The standard chart has its own {post.details.title}, so rename the top post first."
    )
  }

  spec above = post.parent_id else top_id
  db.posts.insert(id, post)
  proof soundness.placing_a_post(old db.posts, db.posts, id, above)
}
