import ./art/scene { Scene }
import ./cast
import ./rules/banquet { Banquet, Number }
import ./rules/room

view Page() {
  live layout = Banquet(1).courses[1].layout

  <main class="light">
    <svg viewBox="0 0 {room.width} {room.height}" width="800">
      <Scene
        layout={@layout}
        guests={cast.guests(1, 1, 3)}
        moods={[:watchful, :furious, :smug]}
        watching={room.center}
      ></Scene>
    </svg>
  </main>
}
