// The first cell of a table's row for a request, which names its poem and links to the request.

pub view RequestCell(id: Str, title: Str, poet: Str) {
  <div class="two-lines">
    <a class="row-link poem-title" href="/requests/{id}">{title}</a>
    <small class="muted">{poet}</small>
  </div>
}
