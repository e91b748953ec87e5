// A storehouse's register of pottery fragments. This file has the frame round every screen.
import calls { CallError }
import icons { Icon }
import widgets/tooltips { Tooltips }
import ./screens/vessel
import ./screens/vessels

pub view Frame(children: view()) {
  <div class="shell">
    <header>
      <a class="brand" href="/"><Icon name={icons.amphora}/>"Fragment Register"</a>
      <nav>
        <a href="/" aria-current="page"><Icon name={icons.amphora}/>"Vessels"</a>
      </nav>
    </header>
    <main class="flow">children()</main>
    <Tooltips/>
  </div>
}

view NotFound(_error: CallError) at else in Frame {
  <Missing what="page"/>
}

pub view Missing(what: Str) {
  <title>"Not found · Pottery Fragment Register"</title>
  <h1>"There's no such {what}"</h1>
  <p><a href="/">"See the vessels"</a></p>
}
