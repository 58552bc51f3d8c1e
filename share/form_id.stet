// Tells one opening of a form from the next.
//
// Once a save is in doubt, the page takes the same call for another try, and the server only
// repeats its answer. So a form makes one of these as it opens, and sends it with each try. A
// mutation ignores it, since it's enough that a new form's call differs.
pub type FormId = Text
