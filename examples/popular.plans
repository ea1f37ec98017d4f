4 flat queries

query 1: posts
  from posts
  where author.country = "UK"
  order by comments.count() desc, id desc
  limit 2
  look up posts.author in authors on id = posts.author_id
  take comments.count() from query 2
  join posts.author: seek authors on id = posts.author_id
  join posts.author: seek authors on id = posts.author_id
  take posts.sum(likes) from query 3
  chose scan posts (cost 7)
  read 7 rows, returned 2

query 2: posts.comments
  from comments
  batch by post_id = posts.id, for 4 keys from query 1
  order by id
  total count()
  chose scan comments (cost 6)
  rejected seek comments(post_id) on post_id = each key (cost 34)
  read 6 rows, returned 4

query 3: posts.author.posts
  from posts
  batch by author_id = posts.author.id, for 1 key from query 1
  where not draft = true
  order by id
  total sum(likes)
  chose scan posts (cost 7)
  rejected seek posts(author_id, published) on author_id = each key (cost 22)
  read 7 rows, returned 1

query 4: posts.comments
  from comments
  batch by post_id = posts.id, for 2 keys from query 1
  order by id
  total max(author.name)
  look up posts.comments.author in authors on id = posts.comments.author_id
  chose scan comments (cost 6)
  rejected seek comments(post_id) on post_id = each key (cost 26)
  read 6 rows, returned 2
