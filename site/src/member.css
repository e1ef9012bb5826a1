.member {
  position: absolute;
  display: block;
  padding: 0;
  border-radius: 50%;
  background: none;
  translate: -50% -50%;
  cursor: pointer;
  transition: left 0.4s, top 0.4s, width 0.4s;
}

svg {
  display: block;
  width: 100%;
  height: auto;
  overflow: visible;
}

.body { transition: translate 0.15s }
.shadow { fill: rgb(40 60 30 / 0.22) }

.name {
  position: absolute;
  top: 100%;
  left: 50%;
  translate: -50% -10%;
  padding: 0.05em 0.6em;
  border-radius: 1em;
  background: var(--paper);
  box-shadow: 0 1px 2px rgb(40 60 30 / 0.35);
  font-size: clamp(0.7rem, 1.65cqw, 1rem);
  font-weight: 700;
  line-height: 1.35;
  white-space: nowrap;
}

.banded { --scarf: oklch(var(--lightness) 0.17 var(--hue)) }

.band {
  position: absolute;
  top: 58%;
  left: 72%;
  width: 1.55em;
  border: 2px solid var(--paper);
  border-radius: 50%;
  box-sizing: content-box;
  background: var(--scarf);
  color: white;
  font-size: clamp(0.6rem, 1.5cqw, 0.9rem);
  font-weight: 700;
  line-height: 1.55;
  text-align: center;
}

.speaking .band { display: none }

.trustworthy { --scarf: var(--gold) }
.trustworthy .name { background: var(--jade); color: white }
.exposed .name { background: var(--magic); color: white; text-decoration: line-through }
.exposed .shadow { scale: 0.5 1 }
.suspect { --fur: #7950b8; --skin: #e6d8fa; --hand: #c9b2ee }
.member[aria-disabled=true] { opacity: 1; cursor: default }

@media (hover: hover) {
  .member:hover .body { translate: 0 -4px }
}

[aria-pressed=true] .body { animation: bounce 0.45s ease-out infinite alternate }
[aria-pressed=true] .shadow { fill: rgb(255 248 232 / 0.7); stroke: var(--vermilion); stroke-width: 3; scale: 1.3 1 }
[aria-pressed=true] .name { background: var(--vermilion); color: white }

.advised::before {
  content: "";
  position: absolute;
  inset: -4%;
  z-index: -1;
  border: 3px dashed var(--ink);
  border-radius: 50%;
  background: rgb(255 255 255 / 0.7);
  animation: circle 14s linear infinite;
}

.speaking { z-index: 2 }
.speaking .body { animation: hop 0.4s }
.second svg { scale: -1 1 }

/* The two bubbles' delays, 0.35s and 0.8s, are also those of their tunes in tunes.stet. */
.speech {
  position: absolute;
  bottom: 106%;
  left: 50%;
  width: 112%;
  padding: 0.45em 0.3em;
  border-radius: 0.8em;
  background: var(--tone);
  color: white;
  font: 700 clamp(0.85rem, 2.3cqw, 1.4rem) / 1.15 var(--font-heading);
  text-align: center;
  white-space: normal;
  translate: -50% 0;
  transform-origin: 50% 120%;
  animation: pop 0.25s 0.35s backwards;
}

.speech::after {
  content: "";
  position: absolute;
  top: calc(100% - 1px);
  left: calc(50% - 0.45em);
  border: 0.45em solid transparent;
  border-top-color: var(--tone);
}

.second .speech { animation-delay: 0.8s }
.says-real { --tone: var(--jade) }
.says-double { --tone: var(--vermilion) }

/* At style.css's width for a phone, these shrink with the clearing, so that they cover no name. */
@media (max-width: 40em) {
  .name { padding-inline: 0.4em; font-size: min(0.7rem, 3.4cqw) }
  .band { font-size: min(0.6rem, 2.83cqw) }
  .speech { font-size: min(max(0.85rem, 2.3cqw), 4cqw) }
}

@keyframes bounce {
  to { transform: translateY(-9px) }
}

@keyframes circle {
  to { rotate: 360deg }
}

@keyframes hop {
  50% { transform: translateY(-45px) }
}

@keyframes pop {
  from { scale: 0 }
  70% { scale: 1.1 }
}
