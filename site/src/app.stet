import ./views/answer_panel { AnswerPanel }
import ./views/questions_pad { QuestionsPad }
import ./views/rules_pad { RulesPad }

view Page() {
  <main class="desk">
    <div class="paper">
      <header class="masthead">
        <hgroup>
          <h1>"Date Line Notepad"</h1>
          <p>"For when it’s Monday here and still Sunday there."</p>
        </hgroup>
      </header>
      <RulesPad/>
      <QuestionsPad/>
    </div>
    <AnswerPanel/>
  </main>
}
