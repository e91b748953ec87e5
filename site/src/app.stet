// A storehouse's register of pottery fragments. This file has the frame round every screen.
import calls { CallError }
import icons { Icon }
import ./screens/vessels

pub view Frame(children: view()) {
  <div class="shell">
    <header>
      <a class="brand" href="/"><Icon name={icons.amphora}/>"Fragment Register"</a>
      <nav>
        <a href="/" aria-current="page"><Icon name={icons.amphora}/>"Vessels"</a>
      </nav>
    </header>
    <main class="flow">children()</main>
  </div>
}

view NotFound(_error: CallError) at else in Frame {
  <title>"Not found"</title>
  <h1>"There's nothing at this address"</h1>
  <p><a href="/">"See the vessels"</a></p>
}
