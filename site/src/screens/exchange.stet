// An answer that has been sent, and its reply.
import ../rules/answer { Answer, Word }

pub view Exchange(answer: Answer) {
  reply = answer.reply() else return

  <div class="exchange">
    <div>
      <p class="eyebrow">"You answered"</p>
      <p class="said"><Words words={answer.words()}/></p>
    </div>
    <div style.color="hsl({reply.speaker.hue} 90% 80%)">
      <p class="replier">"{reply.speaker.title} replies"</p>
      <p class="reply">{reply.text}</p>
    </div>
  </div>
}

// Each is in its speaker's color.
pub view Words(words: [Word]) {
  for place, word in words key place {
    if place > 0 { " " }
    <span class.stray={word.speaker != :luna} style.color="hsl({word.speaker.hue} 90% 80%)">
      {word.text}
    </span>
  }
}
