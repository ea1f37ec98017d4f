[
  {"name": "Ada", "latest": [
    {"title": "Note G", "comments": [
      {"body": "It runs!", "author": {"name": "Grace"}},
      {"body": "First", "author": null}
    ]},
    {"title": "Engines", "comments": []}
  ]},
  {"name": "Edsger", "latest": []},
  {"name": "Grace", "latest": [
    {"title": "Moths", "comments": [
      {"body": "Not a proof.", "author": {"name": "Edsger"}}
    ]}
  ]}
]
