// The field guide, which explains the rules. Its numbers come from the rules themselves.
import widgets/dialog
import widgets/shortcuts
import ./commands
import ./rules/design { most_goals, most_hills, most_of }
import ./rules/game { dawns_to_win }
import ./rules/ground { daily_fade }
import ./rules/history { most_undos }
import ./rules/junctions { arm_length, hub_radius }
import ./rules/terrain { Species }
import ./rules/trails { highway_wear, trail_wear }
import ./shelf { most_maps }

pub view FieldGuide(on.close) {
  <dialog.Dialog class="guide" aria-label="Field guide" on.close={on.close()}>
    <div class="row">
      <h2>"Field guide"</h2>
      <button class="primary end" on.click={on.close()}>"Back to the savanna"</button>
    </div>
    <div class="pages">
      <div>
        <h3>"The round"</h3>
        <p>
          "A rhino goes to water, then mud, then a stump, then shade, and skips what it can't "
          "reach. It sets off by the easiest route. Tall grass is hard going, and worn ground is "
          "easy."
        </p>
        <h3>"Wear"</h3>
        <p>
          "Each step that a rhino takes adds {Species.rhino.weight} wear, and each dawn takes "
          "{daily_fade} away. At {trail_wear} the red earth shows, and that's a trail. At "
          "{highway_wear} it's a highway. Small animals tread lightly, and go far out of their "
          "way for a trail."
        </p>
        <h3>"Shapes"</h3>
        <p>
          "A junction is where three or more trails meet, at least {arm_length} paces from "
          "anywhere that animals visit, and each runs on for {arm_length} paces. It's marked "
          "with its number of ways. A fork that's joined to it shares that mark if it's within "
          "{hub_radius} paces, or is within {arm_length} and adds no way. Pink and purple flowers "
          "come up inside a closed loop. A challenge is won when its shape is there at "
          "{dawns_to_win} dawns in a row."
        </p>
        <h3>"Thorns"</h3>
        <p>
          "Drag to plant a hedge. Of the pieces, only thorns may go on the map's edge. Thorns that "
          "touch rocks or other thorns close the way, and a strip of grass leaves it open."
        </p>
        <h3>"Stumps"</h3>
        <p>
          "Every scratch adds polish, and rhinos prefer a smooth stump, so one tends to become "
          "the favorite. A stump keeps its polish when it's dragged. Remove loses it, so it asks "
          "first."
        </p>
        <h3>"Undo"</h3>
        <p>
          "Undo takes back your latest move, and then the one before, as far as the last "
          "{most_undos}. A hedge is one move. Days and wear stay as they are, and there's no redo. "
          "It asks before it takes a stump that has polish, and won't put thorns back on an animal. "
          "Your moves are forgotten when you go to another map, start over or reload, or when "
          "another tab makes a move here."
        </p>
        <h3>"My maps"</h3>
        <p>
          "You can keep {most_maps} maps of your own. Each has up to {most_hills} hills, fixed "
          "pieces, a hand for the player and up to {most_goals} goals. Fixed pieces and hand come "
          "to at most {most_of(:stump)} of a kind, or {most_of(:thicket)} of thorns. Neither rocks "
          "nor thorns may cover a starting place. In the maker, drag a hill with any tool but "
          "Thorns or Remove."
        </p>
        <p>
          "A map is won when all its goals hold together at {dawns_to_win} dawns in a row. Once "
          "you've won it, or if it has no goal, Copy link shares the map without your game. Saving "
          "an edit starts its game over and clears its best day, unless only the name changed."
        </p>
      </div>
      <div>
        <h3>"Keys"</h3>
        <shortcuts.Sheet commands={commands.available}/>
        <p class="muted">
          "On the map, the arrow keys aim, and Enter places, lifts or drops a piece. In the maker "
          "it does the same for a hill, which 6 chooses."
        </p>
      </div>
    </div>
  </dialog.Dialog>
}
