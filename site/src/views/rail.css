/* The slips hang from a steel bar, which is drawn as the list's background. */
#rail {
  display: flex;
  justify-content: safe center;
  align-items: start;
  gap: 8px;
  margin: 0.5rem 0 0;
  padding: 7px 12px 6px;
  list-style: none;
  overflow-x: auto;
  scrollbar-width: thin;
  background: linear-gradient(#eef1f2, #98a1a5 55%, #5d666b) top / 100% 9px no-repeat;
  border-radius: 5px 5px 0 0;
}

li {
  position: relative;
  flex: 0 1 148px;
  min-width: 124px;
  padding: 0.4rem 0.5rem 1.5rem;
  font-size: 0.8rem;
  line-height: 1.2;
  color: var(--ink);
  background: #e6dfcf;
  mask: conic-gradient(from -45deg at bottom, #0000, #000 1deg 89deg, #0000 90deg) 50% / 9px 100%;
  transition: background-color 0.3s, opacity 0.3s;
}

li[aria-current] { background: #fffdf6; box-shadow: inset 0 4px var(--brass) }
.served { background: #b4b6a4 }
.served .who { opacity: 0.75 }
.served .hot { color: #7a1c08 }

.who { display: flex; align-items: center; gap: 0.35rem; font-family: var(--font-ticket) }
.face { width: 1.4rem }

.need {
  display: flex;
  align-items: center;
  gap: 0.45rem;
  height: 2.4rem;
  margin: 0.2rem 0;
  border-block: 1px dashed #b3a893;
  white-space: nowrap;
}

.need > svg { flex: none }
.size { font-size: 0.95rem; font-weight: 700 }
.hot { display: flex; align-items: center; font-size: 0.75rem; font-weight: 700; color: #ad2a10 }
.mess small { display: block; font-size: 0.72rem; color: #5c5042; white-space: nowrap }

/* It has the foot of the slip to itself, so that it hides nothing. */
.stamp {
  position: absolute;
  bottom: 0.35rem;
  right: 0.4rem;
  padding: 0 0.3rem;
  font: 700 0.72rem/1 var(--font-ticket);
  text-transform: uppercase;
  color: #0b6138;
  background: #e6dfcf;
  border: 2px solid;
  border-radius: 3px;
  rotate: -3deg;
  animation: stamp 0.25s ease-in;
}

/* The whole of a waiting slip is its button. */
.waiting { position: absolute; inset: 0; display: grid; place-items: end start; width: 100%; height: 100%; padding: 0.4rem; outline-offset: -3px }
.waiting span { padding: 0 0.4rem; font-size: 0.72rem; font-weight: 700; line-height: 1.2; background: var(--brass); border-radius: 1rem }
.waiting:disabled { opacity: 1 }
.waiting:disabled span { background: #cfc6b1 }

/* A banquet takes planning, so a wide window squeezes in all twelve. */
@media (min-width: 78rem) {
  #rail.banquet { gap: 4px; padding-inline: 6px }
  .banquet li { min-width: 0; padding-inline: 0.3rem }
  .banquet .who { gap: 0.2rem; font-family: inherit; white-space: nowrap }
  .banquet .face { width: 1.1rem }
  .banquet .need { gap: 0.2rem }
  .banquet .need > svg { zoom: 0.7 }
  .banquet .hot { font-size: 0.7rem }
  .banquet .mess small { font-size: clamp(0.62rem, 0.8vw, 0.72rem) }
}

@keyframes stamp { from { scale: 2.2; opacity: 0 } }

@media (forced-colors: active) {
  li[aria-current] { outline: 3px solid Highlight; outline-offset: -3px }
}
