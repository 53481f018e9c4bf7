/* The room is a papered wall over a strip of floor, and everything else stands in front of it. */
.room {
  display: grid;
  grid-template: "trolley staff" auto "trolley desk" 1fr / minmax(300px, 380px) minmax(0, 1fr);
  column-gap: clamp(20px, 3vw, 44px);
  padding: 14px var(--gutter) 22px;
  background:
    linear-gradient(#5d3f2a 0 8px, #8a6243 8px) bottom / 100% 64px no-repeat,
    linear-gradient(#7f9a83 0 7px, #a3b9a0 7px) bottom / 100% 42% no-repeat,
    repeating-linear-gradient(90deg, #e2e8cf 0 26px, #d9e1c4 26px 52px);
}

.trolley-bay {
  grid-area: trolley;
  display: flex;
  flex-direction: column;
  justify-content: space-between;
  gap: 12px;
}

.desk {
  grid-area: desk;
  display: grid;
  grid-template-columns: minmax(0, 1.25fr) minmax(0, 1fr);
  gap: 20px;
  padding: 18px 20px;
  border: 10px solid var(--mahogany);
  border-radius: 12px;
  background: radial-gradient(at 40% 20%, #35705a, var(--baize) 75%);
  box-shadow: inset 0 0 0 2px #d6b25c66, 0 10px 0 #41200f, 0 16px 14px #0004;
}

.working-place { display: grid; }

@media (max-width: 1160px) {
  .room { grid-template: "staff staff" "trolley desk" / minmax(0, 1fr) minmax(0, 1.15fr); }
  .trolley-bay { align-self: start; }
  .desk { grid-template-columns: minmax(0, 1fr); padding: 14px; }
}

/* On a phone the words come straight after the slip, so that both are in view at once. */
@media (max-width: 720px) {
  .room { grid-template: "staff" "slip" "trolley" "working" / minmax(0, 1fr); padding-top: 4px; }
  .trolley-bay { flex-direction: column-reverse; margin-top: 8px; }
  .desk { display: contents; }
  .working-place { grid-area: working; margin-top: 18px; }

  .slip-place {
    grid-area: slip;
    padding: 8px;
    border: 4px solid var(--mahogany);
    border-radius: 10px;
    background: var(--baize);
  }
}
