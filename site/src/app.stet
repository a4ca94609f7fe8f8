import widgets/tooltips { Tooltips }
import ./sound/speaker { Speaker, WebAudio }
import ./tune { Tune }
import ./views/calling { Calling }
import ./views/field_guide { FieldGuide }
import ./views/journal { Journal }
import ./views/scene { Scene }

with Speaker = WebAudio {}

view Page() {
  var draft: Tune = []

  <main class="light">
    <Scene/>
    <div class="camp">
      <Calling draft={edit @draft}/>
      <Journal on.reuse={@draft = value}/>
      <FieldGuide/>
    </div>
    <Tooltips/>
  </main>
}
