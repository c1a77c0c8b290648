// What the page says about a link. It's drawn in the sky, where it moves nothing and hides no fork.
import ./address
import ./copying

pub view Notices() {
  <div class="notices" role="status">
    if address.leads_nowhere { <p>"That link doesn't lead to a tree."</p> }
    if copying.status == :copied { <p>"Link copied"</p> }
  </div>
}
