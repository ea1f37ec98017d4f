// The example database, for other tests to share.
import ./requests { Request }
import ./schema { Schema }

pub const blog_schema: [u8] = embed "../examples/blog.schema"
pub const blog_rows: [u8] = embed "../examples/blog.jsonl"

pub fn blog() -> Schema { schema.parse(blog_schema.utf8_lossy()) }

pub fn blog_request(text: Str) -> Request { requests.parse(text, blog()) }
