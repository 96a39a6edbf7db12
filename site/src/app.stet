import ./drawing { Drawing }

view Page() {
  <div class="manual">
    <header>
      <h1>"Alarm Cause and Effect"</h1>
      <p>"Trip a detector, mark what happened, and see where the fault lies."</p>
    </header>
    <main>
      <div class="bench">
        <Drawing/>
      </div>
    </main>
  </div>
}
