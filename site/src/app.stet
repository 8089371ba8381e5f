import ./easel { Easel }
import ./tools { Tool }

view Page() {
  <main>
    <h1>"The Goat Samples Everything"</h1>
    for tool in Tool.all {
      <button aria-pressed={tools.tool == tool} on.click={tools.choose(tool)}>{tool.label}</button>
    }
    <Easel/>
  </main>
}
