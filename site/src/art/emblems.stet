// The small signs that stand for the methods and the motives. Each is centered on the origin.
import ../rules/solutions { Method, Motive }

// The motives are the four suits, so that they differ in shape as well as in color.
pub view Suit(motive: Motive) {
  <path class="suit suit-{motive.name}" d={suit_outline(motive)}/>
}

// A suit by itself, to go in a line of text.
pub view SuitIcon(motive: Motive) {
  <svg class="suit-icon" viewBox="-12 -12 24 24" aria-hidden="true"><Suit motive={motive}/></svg>
}

table suit_outline(motive: Motive) -> Literal {
  :love    => "M0 10C-14 0-11-10-5-10q4 0 5 5 1-5 5-5C11-10 14 0 0 10z"
  :money   => "M0-11Q4-5 9 0 4 5 0 11-4 5-9 0-4-5 0-11z"
  :revenge => "M0-11C13-2 11 6 5 6Q2 6 1 4l3 7h-8l3-7q-1 2-4 2C-11 6-13-2 0-11z"
  :fear    => "M-3-2a5 5 0 1 1 6 0 5 5 0 1 1-2 6l3 7h-8l3-7a5 5 0 1 1-2-6z"
}

// A line drawing, about 48 wide and 40 high, in the color of the text.
pub view MethodSign(method: Method) { <path class="method-sign" d={method_outline(method)}/> }

fn method_outline(method: Method) -> Literal {
  match method {
    :ice_double => "M-19-10l6-4q8-5 10 2 1 4-5 11 10-6 26-6-1 18-17 18-17 0-16-10 1-5 6-10zM-3 4q8 2 13-3M-8 15v3M2 15v5M11 14v2"
    :ice_key => "M-5-3a8 8 0 1 1 0-.1zM-5-3h26v8M14-3v6M-13-3v0M-13 10v4M2 3v4M2 12v3M21 10v4"
    :aquarium =>
      "M-21-15v31h42v-31M-21-9q5-4 10 0t11 0 10 0 11 0M-11 4q8-9 16 0-8 9-16 0zM5 4l6-4v8zM-6 3v0"
    :diving_suit => "M-11 10a16 16 0 1 1 22 0zM-11 10l-5 8h32l-5-8M7-2a7 7 0 1 1 0-.1zM0-9V5M-7-2H7M-16-6h-4v8h4M16-6h4v8h-4"
    :fishing_rod => "M-21 18Q-10-12 15-17V6M15 6v6a4 4 0 1 1-8 0l2 1M-7 11a4 4 0 1 1 0-.1z"
    :otter => "M-15-6q-6-7 0-9 3 0 5 3 10-5 20 0 2-3 5-3 6 2 0 9 6 20-15 21-21-1-15-21zM-7-4v1M7-4v1M-3 2h6L0 5zM-6 8q4 3 6-3 2 6 6 3M-11 5l-12-2M-11 8l-11 3M11 5l12-2M11 8l11 3"
  }
}
