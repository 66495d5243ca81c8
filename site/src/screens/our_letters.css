.open {
  justify-self: start;
}

.our-letters {
  --gilt: #f2c65c59;
  position: fixed;
  inset: 0;
  padding: clamp(1.2rem, 5vh, 3rem) 1rem 4rem;
  overflow-y: auto;
  background:
    radial-gradient(circle, #ffffff40 0.6px, transparent 1.4px) 20px 30px / 173px 211px,
    radial-gradient(circle, #f2c65c55 0.7px, transparent 1.6px) 90px 10px / 281px 157px,
    radial-gradient(60rem 30rem at 50% 0, #2a2440, transparent),
    var(--night);
  background-attachment: local;
}

header {
  display: grid;
  justify-items: center;
  gap: 0.4rem;
}

h1 {
  font-size: clamp(2.4rem, 6vw, 3.6rem);
  line-height: 1.1;
  outline: none;
}

header p {
  color: var(--soft);
  font: italic 1.1rem / 1.4 var(--font-heading);
}

ol {
  max-width: 36rem;
  margin: 0 auto;
  padding: 0;
  list-style: none;
}

li {
  position: relative;
  display: grid;
  gap: 0.3rem;
  margin: 3rem 0 0;
  padding: 1.2rem clamp(1.3rem, 5vw, 2.6rem);
  border: 1px dashed var(--gilt);
  border-radius: 4px;
  text-align: center;
}

/* The thread that each letter hangs by. */
li::before {
  content: "";
  position: absolute;
  bottom: 100%;
  left: 50%;
  height: 3rem;
  border-left: 1px solid var(--gold);
}

li:first-child::before {
  height: 2.4rem;
}

.kept {
  gap: 1.1rem;
  padding-block: 2.4rem 1.5rem;
  border-style: solid;
  outline: 1px solid #f2c65c26;
  outline-offset: -8px;
  background: radial-gradient(120% 80% at 50% 0, #262138, #171628);
  box-shadow: 0 1rem 2.5rem #000a;
}

/* On a phone, a long letter that hung askew would run off the edge. */
@media (min-width: 44rem) {
  .kept {
    rotate: -0.5deg;
  }

  .kept:nth-child(even) {
    rotate: 0.6deg;
  }
}

h2 {
  font: italic 1.7rem / 1.2 var(--font-heading);
}

.seal {
  position: absolute;
  top: -1.4rem;
  left: calc(50% - 1.4rem);
  display: grid;
  place-items: center;
  width: 2.8rem;
  height: 2.8rem;
  border-radius: 48% 52% 55% 45% / 53% 46% 54% 47%;
  color: #000a;
  font-size: 1.1rem;
  box-shadow: inset 0 0 0 4px #0002, inset 0 0 0 5px #fff4, 0 2px 6px #000b;
}

.heard {
  padding-bottom: 1.1rem;
  border-bottom: 1px solid #f2c65c26;
  color: var(--soft);
  font: 1.1rem / 1.5 var(--font-heading);
  text-wrap: balance;
}

.blank,
footer small {
  color: var(--soft);
  font: italic 1rem / 1.4 var(--font-heading);
}

footer {
  display: flex;
  flex-wrap: wrap;
  align-items: center;
  justify-content: space-between;
  gap: 0.5rem;
}

.wedding {
  text-align: center;
  font: clamp(1.4rem, 4vw, 1.9rem) / 1.35 var(--font-heading);
}

/* The thread ends at the moon. */
.wedding::before {
  content: "";
  display: block;
  width: 9rem;
  height: 11rem;
  margin: 0 auto;
  background:
    radial-gradient(circle at 50% 6.5rem, #fff4d2 2.45rem, #f2c65c59 2.5rem, transparent 4.5rem),
    linear-gradient(var(--gold) 0 0) top / 1px 50% no-repeat;
}

.spouse {
  display: block;
  font-size: 1.15em;
  font-style: italic;
}
