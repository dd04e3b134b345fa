// Who may see and do what. Everyone who is signed in may read the dictionary. For anything else,
// queries and mutations get their rows from these functions, and don't test the user themselves.
import server/backend { User }
import ./state { State }
import ./usage { Usage }

// The newest comes first.
pub fn own_usages(db: State, user: User) -> List<(Text, Usage)> {
  db.usages.all_with_key(it => it.author, user.id).reversed().to_list()
}
