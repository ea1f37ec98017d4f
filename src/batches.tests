import ./samples { blog_request }

type Small = Int where 0 <= it <= 3
data Comment { post: Small, body: Small }

test "each parent gets its own first rows, and a childless one an empty list" (
  comments: List<Comment>,
  limit: Small,
) {
  request = blog_request(`comments(where body != "0" order by body desc limit ` + "{limit})")
  var batch = Batch.new(request.selection, 1, [:int(0), :int(1), :int(9)])
  for id, comment in comments {
    _ = batch.offer([:int(id), :int(comment.post), :null, :text("{comment.body}")])
  }

  lists = batch.finish()
  expect lists.size == 3
  for post in [0, 1, 9] {
    ids = List
      .filled_by(comments.size, id => id)
      .filter(id => comments[id].post == post and comments[id].body != 0)
      .sorted_by(id => (-comments[id].body, -id))
    expect lists[:int(post)].map(kept => kept.row[0])
      == ids.first_items(limit).map(id => Value.int(id))
  }
}

test "each parent's total is that of its own first rows, whether or not they're kept" (
  comments: List<Comment>,
  limit: Small?,
) {
  options = limit.map(most => "limit {most}") else ""
  selection = blog_request("comments(where author_id != 2 order by id desc {options})").selection
  total = Total { function: each(totals.Function.all), column: 2 }
  running: Total? = if limit is none and each(true, false) { total } else { none }
  var batch = Batch.new(selection, 1, [:int(0), :int(1), :int(9)], running)
  for id, comment in comments {
    author: Value = if comment.body == 0 { :null } else { :int(comment.body) }
    _ = batch.offer([:int(id), :int(comment.post), author, :text("")])
  }

  found = if running is none { totals_of(batch.finish(), total) } else { batch.finish_totals() }
  expect found.size == 3
  for post in [0, 1, 9] {
    matching = comments.filter(each => each.post == post and each.body != 2)
    first = matching.last_items(limit else matching.size)
    authors = first.map(each => Int(each.body)).filter(author => author != 0)
    expected: Int? = match total.function {
      :count => first.size
      :sum => authors.sum()
      :min => authors.min()
      :max => authors.max()
    }

    expect found[:int(post)] == (expected.map(number => Value.int(number)) else :null)
  }
}
