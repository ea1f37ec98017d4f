import ./samples { blog_request }

type Small = Int where 0 <= it <= 3
data Comment { post: Small, body: Small }

test "each parent gets its own first rows, and a childless one an empty list" (
  comments: List<Comment>,
  limit: Small,
) {
  request = blog_request(`comments(where body != "0" order by body desc limit ` + "{limit})")
  var batch = Batch.new(request.selection, 1, [:int(0), :int(1), :int(9)])
  for id, comment in comments {
    _ = batch.offer([:int(id), :int(comment.post), :null, :text("{comment.body}")])
  }

  lists = batch.finish()
  expect lists.size == 3
  for post in [0, 1, 9] {
    ids = List
      .filled_by(comments.size, id => id)
      .filter(id => comments[id].post == post and comments[id].body != 0)
      .sorted_by(id => (-comments[id].body, -id))
    expect lists[:int(post)].map(kept => kept.row[0])
      == ids.first_items(limit).map(id => Value.int(id))
  }
}
