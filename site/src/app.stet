import ./rooftop { Rooftop }

view Page() {
  <div class="page dark">
    <header class="masthead"><h1>"What the Phoenix Keeps"</h1></header>
    <Rooftop/>
  </div>
}
