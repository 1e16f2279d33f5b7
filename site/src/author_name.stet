// Names a proposal's author.
import icons { Icon }
import ../../src/authors { Author }

// A name can be any text, even a colleague's address, so the real one is set apart from it.
pub view AuthorName(author: Author) {
  <bdi class="name">{author.name}</bdi>
  " "
  <span class="email"><span><Icon name={icons.mail}/></span>{author.email}</span>
}
