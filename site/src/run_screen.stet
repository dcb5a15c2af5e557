// One group order.
import icons { Icon }
import ../../src/runs
import ./layout { Shell }
import ./shirt { ShirtPicture }

view RunScreen(id: Text) at "/shirts/{id}" in Shell {
  live run = await Server.runs.one(id)
  live design = @run.details.design

  <title>{@design.title}</title>
  <header>
    <hgroup><h1>{@design.title}</h1><p>"Organized by {@run.organizer}"</p></hgroup>
    if @run.is_mine {
      <a class="button" href="/shirts/{id}/edit"><Icon name={icons.pencil}/>"Edit"</a>
    }
  </header>
  <ShirtPicture title={@design.title} color={@design.color}/>
}
