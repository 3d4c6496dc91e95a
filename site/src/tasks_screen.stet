// A person's own tasks.
import ../../src/my_tasks
import ./layout { Layout }

view TasksScreen() at "/" in Layout {
  live listed = await Server.my_tasks.list()

  <h1>"Tasks"</h1>
  <button on.click={Server.sign_out("/")}>"Sign out"</button>
  if @listed.is_empty() { <p class="empty">"No tasks yet."</p> }
  <ul class="list">
    for task in @listed { <li>{task.details.title}</li> }
  </ul>
}
