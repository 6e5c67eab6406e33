import widgets/toasts
import ./views/answer_panel { AnswerPanel }
import ./views/masthead { Masthead }
import ./views/questions_pad { QuestionsPad }
import ./views/rules_pad { RulesPad }

view Page() {
  <main class="desk">
    <div class="paper">
      <Masthead/>
      <RulesPad/>
      <QuestionsPad/>
    </div>
    <AnswerPanel/>
  </main>
  <toasts.ToastList/>
}
