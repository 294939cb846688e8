// Who may see and do what. Queries and mutations ask these functions, and don't test the user
// themselves. An export that takes `Staff` is for editors and admins alone.
import server/backend { User }
import ./roles { Role }

pub fn is_editor(user: User) -> Bool { user.role >= Role.editor.rank() }
