// Takes the place of the results when there are none to show.
import icons { Icon }

pub view NoResults(title: Str, children: view()) {
  <section class="no-results panel" role="status">
    <Icon name={icons.package_open}/>
    <h2>{title}</h2>
    <p>children()</p>
  </section>
}
