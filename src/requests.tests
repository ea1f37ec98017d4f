import ./samples { blog_request }

test "each level has its own selection and fields" {
  request = blog_request(`authors { who: name, posts(where draft order by title desc limit 2) }`)
  expect request.selection.limit is none
  expect request.fields[0] == Field { name: "who", content: :column(1) }

  :children(relation, posts) = request.fields[1].content else panic("posts is a relation")
  expect relation.name == "posts"
  expect posts.selection.filter == :compare(4, :equal, :bool(true)) and posts.selection.limit == 2
  expect posts.fields.map(field => field.name) == ["id", "author_id", "title", "published", "draft"]
}

fn order_of(text: Str) -> Text {
  blog_request(text).selection.order.map(term => "{term.column} {term.direction.name}").join(", ")
}

test order_of {
  "authors"                                  => "0 ascending"
  "authors(order by name)"                   => "1 ascending, 0 ascending"
  "authors(order by name asc, country desc)" => "1 ascending, 2 descending, 0 descending"
  "authors(order by id desc, name)"          => "0 descending"
}

test "a descending term reverses the order, even of a text and its prefix" (a: Text, b: Text) {
  selection = blog_request("authors(order by name desc, id)").selection
  first = selection.sort_key([:int(1), :text(a), :null])
  for other in [b, a + b] {
    expect (first < selection.sort_key([:int(2), :text(other), :null])) == (a >= other)
  }
}

fn error_in(text: Str) -> Text {
  _ = blog_request(text) catch scan.ParseError(e) { return "{e.column}: {e.message}" }
  "none"
}

test error_in {
  ""                                   => "1: expected a table"
  `people`                             => "1: there's no table people"
  `authors { age }`                    => "11: authors has no column or relation age"
  `authors { name`                     => "15: expected a field or }"
  `authors { posts posts }`            => "17: posts is asked for twice, so give one another name"
  `authors { posts(where name = "") }` => "23: posts has no column name"
  `authors(order name)`                => "15: expected by"
  `authors(order by name, name)`       => "24: the order has name twice"
  `authors(limit -1)`                  => "15: expected a limit from 0 to 2^56"
  `authors(limit 1 order by name)`     => "17: expected where, order by, after and limit, in that order, or )"
}

test "a request that's nested too deeply is refused" {
  expect blog_request("authors " + `{ posts { author `.repeat(5000)) fails TooDeep {}
}
