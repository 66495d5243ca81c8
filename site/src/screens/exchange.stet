// An answer that has been sent, and its reply.
import ../rules/answer { Answer }
import ./words { Inked, Words }

pub view Exchange(answer: Answer) {
  reply = answer.reply() else return

  <div class="exchange">
    <div>
      <p class="eyebrow">"You answered"</p>
      <p class="said"><Words words={answer.words()}/></p>
    </div>
    <div>
      <p class="replier"><Inked speaker={reply.speaker}>"{reply.speaker.title} replies"</Inked></p>
      <p class="reply"><Inked speaker={reply.speaker}>{reply.text}</Inked></p>
    </div>
  </div>
}
