#version 330 core
uniform vec4 Sky_color;
uniform vec4 user_gl_fog;
uniform float mix_2;
out vec4 color;

void main() {
    vec4 main_2 = mix(Sky_color, user_gl_fog, mix_2);
    vec4 color_2 = mix(main_2, Sky_color, mix_2);
    color = color_2;
}
// "Sky color" sets Sky_color
// "gl_fog" sets user_gl_fog
// "mix" sets mix_2
