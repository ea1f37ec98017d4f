import ./samples { blog_request }

// Lists each query with its joins, and the query and part that each of them hangs from.
fn outline(text: Str) -> Text {
  flatten(blog_request(text), "top").queries
    .map(query => {
      var line = copy query.source.path
      if query.parent is some(parent) { line.add(" of {parent.place.query}.{parent.place.part}") }
      for join in query.joins {
        line.add(" + {join.source.path} of {join.parent.place.part}")
      }

      line
    })
    .join("; ")
}

test outline {
  `authors`                               => "top"
  `authors { posts { comments } }`        => "top; top.posts of 0.0; top.posts.comments of 1.0"
  `authors { posts comments }`            => "top; top.posts of 0.0; top.comments of 0.0"
  `authors { a: posts b: posts }`         => "top; top.a of 0.0; top.b of 0.0"
  `comments { author post { author } }`   => "top + top.author of 0 + top.post of 0 + top.post.author of 2"
  `posts { author { posts { author } } }` =>
    "top + top.author of 0; top.author.posts of 0.1 + top.author.posts.author of 0"
}

test "the members say where each field comes from" {
  name = Member { name: "name", origin: :column(1) }
  expect flatten(blog_request(`posts { id, comments { author { name } } }`), "posts").members == [
    Member { name: "id", origin: :column(0) },
    Member {
      name: "comments",
      origin: :listed(1, [Member { name: "author", origin: :joined(1, [name]) }]),
    },
  ]
}
