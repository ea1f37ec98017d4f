3 flat queries

query 1: authors
  from authors
  order by name, id
  chose scan authors (cost 3)
  read 3 rows, returned 3

query 2: authors.latest
  from posts
  batch by author_id = authors.id, for 3 keys from query 1
  where not draft = true
  order by published desc, id desc
  limit 2 for each parent
  chose scan posts (cost 5)
  rejected seek posts(author_id, published) on author_id = each key, descending until the limit (cost 42)
  read 5 rows, returned 3

query 3: authors.latest.comments
  from comments
  batch by post_id = authors.latest.id, for 3 keys from query 2
  order by id
  join authors.latest.comments.author: seek authors on id = authors.latest.comments.author_id
  chose scan comments (cost 3)
  rejected seek comments(post_id) on post_id = each key (cost 30)
  read 3 rows, returned 3
