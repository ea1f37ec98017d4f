{"put": "authors", "row": {"id": 1, "name": "Ada", "country": "UK"}}
{"put": "authors", "row": {"id": 2, "name": "Grace", "country": "US"}}
{"put": "authors", "row": {"id": 3, "name": "Edsger", "country": null}}
{"put": "authors", "row": {"id": 4, "name": "Alan", "country": "UK"}}
{"put": "posts", "row": {"id": 10, "author_id": 1, "title": "Looms", "published": "2026-01-05", "draft": false, "likes": 5}}
{"put": "posts", "row": {"id": 11, "author_id": 1, "title": "Engines", "published": "2026-03-09", "draft": false, "likes": null}}
{"put": "posts", "row": {"id": 12, "author_id": 1, "title": "Note G", "published": "2026-07-21", "draft": false, "likes": 7}}
{"put": "posts", "row": {"id": 13, "author_id": 2, "title": "Moths", "published": "2026-02-14", "draft": false, "likes": 9223372036854775807}}
{"put": "posts", "row": {"id": 14, "author_id": 2, "title": "Compilers", "published": "2026-09-30", "draft": true, "likes": 3}}
{"put": "posts", "row": {"id": 15, "author_id": 9, "title": "Orphan", "published": "2026-10-01", "draft": false, "likes": 1}}
{"put": "posts", "row": {"id": 16, "author_id": 4, "title": "Machines", "published": "2026-05-01", "draft": true, "likes": null}}
{"put": "comments", "row": {"id": 100, "post_id": 12, "author_id": 2}}
{"put": "comments", "row": {"id": 101, "post_id": 12, "author_id": null}}
{"put": "comments", "row": {"id": 102, "post_id": 13, "author_id": 3}}
{"put": "comments", "row": {"id": 103, "post_id": 10, "author_id": 2}}
{"put": "comments", "row": {"id": 104, "post_id": 15, "author_id": 1}}
{"put": "comments", "row": {"id": 105, "post_id": 14, "author_id": 1}}
