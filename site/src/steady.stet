// Holds words that change in the room that their longest forms need. The board takes what's left
// of the window, so it would jump under the pointer if they wrapped differently.
pub view Steady(room_for: [Text], children: view(), ...div) {
  <div class="steady" ...>
    children()
    for text in room_for { <span class="room" aria-hidden="true">{text}</span> }
  </div>
}
