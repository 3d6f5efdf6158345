// How the page refers to a post from somewhere else.
import ../../share/excerpts { excerpt }
import ../../src/room { ShownPost }
import ./direction { isolated }

// As in "#1 Bo".
pub fn post_label(number: Int, author: Str) -> Text { "#{number} {isolated(author)}" }

// As in "#1 Bo: Cold air is…", with up to `limit` characters of the post.
pub fn post_summary(post: ShownPost, limit: Int) -> Text {
  "{post_label(post.number, post.author)}: {excerpt(post.text, limit)}"
}

pub view PostOption(post: ShownPost) {
  <option value={post.number}>{post_summary(post, 50)}</option>
}
