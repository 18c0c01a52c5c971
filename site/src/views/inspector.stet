// The panel beside the picture, where the plan's figures are entered.
import ./quay_form { QuayForm }

pub view Inspector() {
  <aside class="inspector panel"><QuayForm/></aside>
}
