posts(where author.country = "UK" order by comments.count() desc limit 2) {
  title
  author.name
  author.posts(where not draft).sum(likes)
  comments.max(author.name)
}
