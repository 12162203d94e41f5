// What a visitor sees: the idea of the app, beside the form for signing in.
import ./chain_view { ChainView, named_stop }
import ./sign_in { SignInForm }

pub view Welcome() {
  <main class="welcome">
    <div class="stack">
      <p class="wordmark">"Pass Along"</p>
      <h1>"Someone you know knows someone."</h1>
      <p class="prose">
        "Ask for advice in any field. Your question travels from friend to friend, each adding a good word, until it reaches a graduate who can help."
      </p>
      <ChainView
        stops={[
          named_stop("Maya Chen", "asks about law"),
          named_stop("Tom Baird", "rowed with her"),
          named_stop("Ife Ojo", "studied with him"),
          named_stop("Rosa Klein", "is a judge", reach: :here),
        ]}
      />
    </div>
    <SignInForm/>
  </main>
}
