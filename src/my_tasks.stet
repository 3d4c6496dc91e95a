// A person's own tasks.
import server/backend { User }
import ./access
import ./state { State }

pub data ListedTask { key id: Text, title: Text }

export query list(user: User, db: State) -> List<ListedTask> {
  access.tasks(db, user).map(((id, task)) => ListedTask { id, title: task.title })
}
