{"put": "authors", "row": {"id": 1, "name": "Ada", "country": "UK"}}
{"put": "authors", "row": {"id": 2, "name": "Grace", "country": "US"}}
{"put": "authors", "row": {"id": 3, "name": "Edsger"}}
{"put": "posts", "row": {"id": 10, "author_id": 1, "title": "Looms", "published": "2026-01-05", "draft": false}}
{"put": "posts", "row": {"id": 11, "author_id": 1, "title": "Engines", "published": "2026-03-09", "draft": false}}
{"put": "posts", "row": {"id": 12, "author_id": 1, "title": "Note G", "published": "2026-07-21", "draft": false}}
{"put": "posts", "row": {"id": 13, "author_id": 2, "title": "Moths", "published": "2026-02-14", "draft": false}}
{"put": "posts", "row": {"id": 14, "author_id": 2, "title": "Compilers", "published": "2026-09-30", "draft": true}}
{"put": "comments", "row": {"id": 100, "post_id": 12, "author_id": 2, "body": "It runs!"}}
{"put": "comments", "row": {"id": 101, "post_id": 12, "body": "First"}}
{"put": "comments", "row": {"id": 102, "post_id": 13, "author_id": 3, "body": "Not a proof."}}
