table authors {
  key id: int
  name: text
  country: text?
  many posts: posts.author_id = id
  many comments: comments.author_id = id
}

table posts {
  key id: int
  author_id: int
  title: text
  published: text
  draft: bool
  likes: int?
  index (author_id, published)
  one author: authors.id = author_id
  many comments: comments.post_id = id
}

table comments {
  key id: int
  post_id: int
  author_id: int?
  index (post_id)
  one post: posts.id = post_id
  one author: authors.id = author_id
}
