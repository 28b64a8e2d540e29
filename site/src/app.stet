import icons { Icon }
import widgets/toasts
import widgets/tooltips
import ./views/call_list { CallsPanel }
import ./views/comparing { PinButton }
import ./views/draft { Draft }
import ./views/form { Form }
import ./views/year { Year }

view Page() {
  <div class="page">
    <header class="masthead">
      <h1><Icon name={icons.scale}/>"Collateral Terms Preview"</h1>
      <p>"Choose the terms, see what they leave uncovered, and take away the wording."</p>
      <div class="tools"><PinButton/></div>
    </header>
    <main class="desk">
      <Year/>
      <Form/>
      <div class="papers">
        <Draft/>
        <CallsPanel/>
      </div>
    </main>
    <toasts.ToastList/>
    <tooltips.Tooltips/>
  </div>
}
