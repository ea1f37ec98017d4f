authors(order by name) {
  name
  latest: posts(where not draft order by published desc limit 2) {
    title
    comments { body, author { name } }
  }
}
